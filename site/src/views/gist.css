/* The commentary and the caption each set their own sizes and spacing. */
.swing { flex: 1; color: var(--shade); background: var(--tint); text-align: center; white-space: nowrap; }

.objection { background: #fff0c2; }

@media (hover: hover) {
  .touch-only { display: none; }
}
