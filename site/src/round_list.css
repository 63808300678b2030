.rounds a { font-weight: 600; overflow-wrap: anywhere }
