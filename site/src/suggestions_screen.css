.suggestion { display: grid; gap: 0.5rem; overflow-wrap: anywhere }
