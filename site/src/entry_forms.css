.lines { min-height: 7rem; max-height: 40dvh; overflow: auto }
