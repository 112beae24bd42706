/* It stays in sight, just under the top bar, for someone who has scrolled down to the table talk. */
.last-call { position: sticky; top: 4rem; z-index: 1; box-shadow: 0 2px 8px rgb(0 0 0 / 0.15); font-variant-numeric: tabular-nums }
