.joined { display: flex; flex-wrap: wrap; gap: .15rem 1rem }
