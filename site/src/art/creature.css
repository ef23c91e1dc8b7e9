.creature {
  stroke: var(--ink);
  stroke-width: 2.8;
  stroke-linecap: round;
  stroke-linejoin: round;
}

.coat-0 { --coat: #c6a4f4 }
.coat-1 { --coat: #8fe0cb }
.coat-2 { --coat: #ffb68f }
.coat-3 { --coat: #ffaed0 }
.coat-4 { --coat: #e8dcc8 }

.coat { fill: var(--coat) }
.belly, .inner { fill: white; stroke: none; opacity: 0.55 }
.line { fill: none }
.mouth { fill: #a83a5c; stroke-width: 2.2 }
.blush { stroke: #ff7fa5; stroke-width: 8; opacity: 0.6 }
.pupils { stroke-width: 12 }
.glints { stroke: white; stroke-width: 4.5 }
.portrait { flex: none; width: var(--portrait-size, 3.5rem) }

.ear { rotate: 18deg; transition: rotate 0.25s }
.antic-look .ear, .antic-cheer .ear { rotate: -28deg }
.antic-refuse .ear { rotate: 50deg }
.antic-wonder .bob { rotate: -6deg }

@media (prefers-reduced-motion: no-preference) {
  .eyes { transform-origin: 0 -45px; animation: blink 4.5s infinite }
  .antic-rest .bob { animation: breathe 1.6s ease-in-out infinite alternate }
  .antic-fly .ear { animation: flap 0.12s ease-in-out infinite alternate }
  .antic-eat .bob { animation: breathe 0.15s ease-in-out infinite alternate }
  .antic-play .bob, .antic-cheer .bob { animation: hop 0.26s ease-out infinite alternate }
  .antic-refuse .bob { animation: wobble 0.16s ease-in-out 6 alternate }
  :global(.pet) .egg { animation: wobble 0.18s ease-in-out infinite alternate }
}

@keyframes blink { 0%, 95%, 100% { scale: 1 } 97.5% { scale: 1 0.1 } }
@keyframes breathe { to { scale: 1.04 0.95 } }
@keyframes flap { from { rotate: -40deg } to { rotate: 35deg } }
@keyframes hop { to { translate: 0 -16px } }
@keyframes wobble { from { rotate: -8deg } to { rotate: 8deg } }
