.report {
  grid-area: report;
  display: grid;
  grid-template: auto minmax(0, 1fr) / minmax(0, 1fr);
  padding-top: 6px;
}

.report :global([role="tablist"]) { justify-content: space-between; gap: 0; margin: 0 14px }
.report :global([role="tab"]) { outline-offset: -2px; padding-inline: 3px }
.part { margin: 0; padding: 12px 14px; overflow-y: auto }

@media (max-width: 900px) {
  .part { max-height: 32rem }
}
