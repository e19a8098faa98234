section {
  display: flex;
  align-items: center;
  justify-content: space-between;
  gap: 0.8rem;
  padding: 0.6rem clamp(1rem, 1.8vw, 2rem);
  border-top: 1px solid var(--border);
  background: var(--popover);
}

p { margin: 0 }
button { flex: none }
