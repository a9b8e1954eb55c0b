.workbench { display: grid; grid-template-columns: minmax(0, 1fr); gap: 1rem; align-items: start }
.segmented { position: sticky; top: 3.5rem; z-index: 1; display: flex; width: 100% }
.segmented > button { flex: 1 }

@media (width < 62rem) {
  .is-behind { display: none }
}

@media (width >= 62rem) {
  .workbench { grid-template-columns: minmax(0, 1fr) 25rem; gap: 1.5rem }
  .workbench > :last-child { position: sticky; top: 4rem }
  .segmented { display: none }
}
