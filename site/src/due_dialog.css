.mark-all { margin-bottom: 0.75rem }
.labels { overflow-wrap: anywhere }
