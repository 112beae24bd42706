/* The tabs wrap, so that none of a full table's is out of sight. Each leaves room for its count. */
.choices { flex-wrap: wrap; gap: 0 0.25rem }
.choice { position: relative; display: flex; align-items: center; gap: 0.3rem; min-width: 0; padding-inline-end: 1.5rem }
