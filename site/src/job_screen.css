.stats dd { font-size: 1.35rem }
