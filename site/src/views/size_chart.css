mark { padding: 0.15rem 0.2rem; border-radius: 0.25rem; background: var(--tape); color: #2b2208 }
.size-chart :global(td) { padding-inline: 0.15rem; font-size: 0.75rem }

@media (max-width: 34rem) {
  .size-chart :global(td) { padding-inline: 0.05rem; font-size: 0.7rem }
  mark { display: inline-block }
}
