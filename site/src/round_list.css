.rounds a { font-weight: 600; overflow-wrap: anywhere }
.rounds > li { flex-wrap: wrap; align-items: center; gap: 0.375rem 0.5rem }
.rounds > li > div { flex: 1 1 16rem }
.rounds small { white-space: normal }
