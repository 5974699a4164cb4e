.scales { display: flex; flex-wrap: wrap; gap: 0.75rem 2rem; padding-top: 0.625rem; border-top: 1px solid var(--hairline); break-inside: avoid }
.scales > div { flex: 1 1 14rem; display: grid; gap: 0.3125rem; align-content: start }
.scales > div + div { flex: 2 1 26rem }
p { margin: 0; font-size: 0.8125rem; line-height: 1.35 }

.gauge { position: relative; height: 0.625rem; margin-bottom: 0.875rem; background: var(--hairline) }
.gauge-fill { height: 100%; background: var(--green); transition: width 0.3s }
.too-light .gauge-fill { background: var(--red) }
.gauge span { position: absolute; top: -2px; padding: 0.8125rem 0 0 0.1875rem; border-left: 1px solid var(--ink); font-size: 0.6875rem; line-height: 1; color: var(--soft-ink) }

.bar { display: flex; gap: 1px; height: 0.625rem; margin-bottom: 0.125rem }
.bar span { background: #8d887d; transition: flex-grow 0.3s }
.wheels .bar span:nth-child(2) { background: var(--ink) }
.parts .bar span:nth-child(1) { background: var(--amber) }
.parts .bar span:nth-child(2) { background: #b4c2c9 }
.parts .bar span:nth-child(3) { background: var(--green) }
.parts .bar span.load { background: var(--cargo) }
.sum b { white-space: nowrap }
