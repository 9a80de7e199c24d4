.charts { --gap: 1.5rem 2.5rem; --column-width: 16rem; margin-block: 1.5rem }
h3 { margin: 0 0 0.6rem; font-size: 1rem }
.bars { display: grid; grid-template-columns: fit-content(55%) 1fr auto; gap: 0.35rem 0.75rem; margin: 0; padding: 0; list-style: none }
.bars li { display: grid; grid-column: 1 / -1; grid-template-columns: subgrid; align-items: center; margin: 0; overflow-wrap: anywhere }
.bar { height: 0.8rem; border-radius: 0 3px 3px 0; background: var(--chart-1) }
.bar.miss { background: var(--warning-mark) }
.wrong-answers li { letter-spacing: 0.05em }
.stats { grid-template-columns: repeat(4, 1fr); gap: 1rem 1.5rem }

@media (width < 36rem) {
  .stats { grid-template-columns: 1fr 1fr }
}
