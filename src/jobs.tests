expect [1, 2, 3, 12, 13, 1_000_000].map(n => retry_delay(n)) == [1s, 2s, 4s, 2_048s, 1h, 1h]
