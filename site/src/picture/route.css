path { fill: none; stroke-linecap: round; }
.trails { stroke: #6b5f45; stroke-width: 2.8; stroke-dasharray: 0.1 6; opacity: 0.8; }
.pencil { stroke: var(--pencil); stroke-width: 2.8; }
.edge { stroke: #fff8ec; stroke-width: 7; }
.ink { stroke: var(--route); stroke-width: 3.6; }
.arrow { fill: var(--route); stroke: #fff8ec; stroke-width: 3; stroke-linejoin: round; paint-order: stroke; }
.back { --route: #86140f; }
.ahead, .left-behind { opacity: 0.4; }

#walker { pointer-events: none; transition: translate 0.26s ease-out; }
.jump { animation: jump 0.26s ease-out; }

@keyframes jump {
  45% { translate: 0 -18px; }
}
