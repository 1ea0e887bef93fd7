li { gap: 0.75rem }
