.player { display: block; white-space: normal; overflow-wrap: anywhere }
.you { font-weight: 700 }

.rounds { display: grid; grid-template-columns: repeat(auto-fill, minmax(min(15rem, 100%), 1fr)); gap: 0.75rem 2.5rem; padding: 0; list-style: none }
.rounds li { display: flex; align-items: center; gap: 0.6rem; margin: 0 }
.rounds li > div { display: grid; flex: 1; justify-items: start; min-width: 0; overflow-wrap: anywhere }
