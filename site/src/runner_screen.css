.runner-name { display: flex; align-items: center; gap: 0.75rem; font-size: 1.5rem; font-weight: 800; overflow-wrap: anywhere }
.start-facts .badge { white-space: normal; overflow-wrap: anywhere }
