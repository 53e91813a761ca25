.panel > header { display: flex; flex-wrap: wrap; justify-content: space-between; align-items: start; gap: 0.6rem }
