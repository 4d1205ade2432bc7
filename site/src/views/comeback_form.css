h2 { margin-bottom: 1rem }
