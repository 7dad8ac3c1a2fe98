.slider { display: flex; align-items: center; gap: 0.75rem }
.slider input { flex: 1; min-width: 0; touch-action: pan-y }
output { width: 6rem; font-size: 0.9rem; font-variant-numeric: tabular-nums; text-align: end }
