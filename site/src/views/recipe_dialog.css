header { display: flex; justify-content: space-between; align-items: start }
.ratios { display: grid; grid-template-columns: repeat(auto-fit, minmax(12rem, 1fr)); gap: 0.6rem 1.5rem }
