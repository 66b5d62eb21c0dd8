expect [0, 1, 10, 11, 36].map(age => least_progress(age, 10)) == [0, 0, 9, 9, 32]
expect [0, 1, 10, 11, 36].map(age => most_progress(age, 10)) == [0, 2, 11, 13, 40]
expect [0, 10, 25, 50].map(drift => age_to_reach(32, drift)) == [32, 36, 43, 64]
expect [-1, 0, 50, 51].map(percent => Drift.of(percent) is not none) == [false, true, true, false]
