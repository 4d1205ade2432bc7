.bloom { position: absolute; width: 1px; height: 1px; pointer-events: none }

.bloom::before, .bloom::after {
  content: "";
  position: absolute;
  inset: -48px;
  border: 4px solid #fff;
  border-radius: 50%;
  box-shadow: 0 0 12px #f2648a, inset 0 0 12px #f2648a;
  animation: ripple 1.1s ease-out both;
}

.bloom::after { border-style: dotted; border-color: #ffe39a; animation-delay: 0.25s }

@keyframes ripple {
  from { scale: 0.1 }
  50% { opacity: 1 }
  to { opacity: 0 }
}

@media (prefers-reduced-motion: reduce) {
  .bloom::before { inset: -16px; animation: none }
  .bloom::after { display: none }
}
