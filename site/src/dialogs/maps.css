.cards { display: grid; grid-template-columns: repeat(auto-fit, minmax(max(8rem, 30%), 1fr)); gap: 0.6rem; }

a, .unplayable {
  display: grid;
  gap: 0.15rem;
  padding: 0.65rem 0.8rem;
  border: 1px solid #dcd4c0;
  border-radius: 10px;
  background: #fffdf8;
  color: var(--ink);
  text-decoration: none;
}

a:hover, a[aria-current] { border-color: #2b93b4; background: #e6f5f3; }
.unplayable { align-content: start; border-style: dashed; background: none; color: #556466; }
strong { font: 700 1.05rem var(--font-heading); }
small { color: #556466; }
.record { display: flex; align-items: center; justify-content: space-between; height: 1.4rem; font-size: 1.05rem; }
