// README.md gives these figures.
expect allowed_lag(10_000) == 1s
expect allowed_lag(50_000) == 21s
expect allowed_lag(1_000_000) == 496s
