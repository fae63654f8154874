ul { display: grid; grid-template-columns: repeat(auto-fit, minmax(15rem, 1fr)); gap: 1.1rem 1.25rem; padding: 0; }
li { display: flex; align-items: start; gap: 0.75rem; margin: 0; }
svg { flex: none; width: 4.5rem; border-radius: 12px; background: #e4dcc6; }
p { margin: 0; color: var(--ink); line-height: 1.35; }
strong { display: block; font: 700 1.05rem var(--font-heading); }
.sample-water { stroke: #62c2cb; stroke-width: 28; stroke-linecap: round; }
.sample-pencil { fill: none; stroke: var(--pencil); stroke-width: 2.8; stroke-linecap: round; }
.sample-route { fill: none; stroke: var(--route); stroke-width: 4; stroke-linecap: round; }
text { fill: #0a4556; font: italic 600 20px var(--font-heading); }
