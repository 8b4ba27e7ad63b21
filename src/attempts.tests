// README.md gives these figures.
expect allowed_lag(10_000) == 1s
expect allowed_lag(50_000) == 9s
expect allowed_lag(1_000_000) == 199s
