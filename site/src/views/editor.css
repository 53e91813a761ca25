.halves { display: grid; grid-template-columns: repeat(auto-fit, minmax(17rem, 1fr)); gap: 1.5rem; align-items: start }
textarea { min-height: 14rem; max-height: 20rem }
.verdict { flex: 1 1 14rem; align-self: center; font-weight: 600 }
