.setup { max-width: 52rem; }
.people { display: grid; gap: 0.35rem; }
.passages { min-height: 9rem; max-height: 24rem; }

.label-row { display: grid; grid-template-columns: 12rem minmax(0, 1fr) auto; gap: 0.5rem; align-items: start; }
.label-row input { background: var(--tint); color: var(--ink); font-weight: 600; }
.label-row textarea { min-height: 0; }

@media (max-width: 36rem) {
  .label-row { grid-template-columns: minmax(0, 1fr) auto; }
  .label-row textarea { grid-area: 2 / 1; }
}
