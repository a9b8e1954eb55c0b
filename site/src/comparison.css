.comparison { display: grid; grid-template-columns: repeat(auto-fit, minmax(min(24rem, 100%), 1fr)); gap: 1.5rem }
.comparison > section { min-width: 0; align-content: start; scroll-margin-top: 4rem }
.comparison.crowded { grid-template-columns: minmax(0, 1fr) }
