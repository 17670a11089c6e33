.ways-on { display: grid; gap: .5rem; margin: 0 }
