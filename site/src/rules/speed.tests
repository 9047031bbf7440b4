import ./helpers { line, sample }

expect speeds(line(0, (0, 0), (3, 4), 6)) == List.filled(6, 1000.0)
expect speeds([sample(0, 0, 0), sample(20, 2, 0), sample(40, 12, 0)]) == [100.0, 300.0, 500.0]
expect speeds([sample(7, 0, 0), sample(7, 9, 9)]) == [0.0, 0.0]
