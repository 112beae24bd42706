.pace {
  display: flex;
  flex-wrap: wrap;
  align-items: center;
  justify-content: end;
  gap: 0.5rem;
  padding: 0.7rem 1.25rem;
  border-top: 1px solid var(--border);
}

.waiting { flex: 1 1 14rem; margin: 0 }
