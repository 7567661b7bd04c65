.masthead { display: flex; flex-wrap: wrap; align-items: center; gap: 0.6rem; margin-bottom: 0.9rem }
.masthead hgroup { flex: 1 1 15rem; margin: 0 }
h1 { margin: 0; font-size: 1.25rem; letter-spacing: -0.02em }

.logo {
  display: grid;
  place-items: center;
  width: 2.6rem;
  height: 2.6rem;
  border-radius: 10px;
  background: var(--tape);
  color: var(--tape-ink);
  font-size: 1.3rem;
}

#source { margin: 0; font-size: 0.85rem }
#skipped { margin: 0 0 0.9rem }
