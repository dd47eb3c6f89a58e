.outcome {
  display: flex;
  flex-wrap: wrap;
  align-items: center;
  gap: 0.35rem 0.4rem;
  min-height: 2.8rem;
  padding: 0.4rem 0.75rem 0.4rem 1.25rem;
  border-radius: 20px 20px 0 0;
  border-bottom: 1px solid #ffffff14;
  outline: none;
  transition: background 0.4s;
}

p { flex: 1 1 18rem; margin: 0; font: italic 1.08rem / 1.3 var(--font-heading) }
button { border: 1px solid #ffffff30; border-radius: 1rem }
.challenged { background: var(--rust); color: var(--pale-coral) }
