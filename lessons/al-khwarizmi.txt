# Al-Khwarizmi's six problems
1 square = 40 roots less 4 squares
100 dirhams = 2 7/9 squares
10 dirhams less 1 root = 4 roots
1/12 square and 7/12 root and 1 dirham = 20 dirhams
I divided ten into two parts, and their squares came to fifty-eight: (100 dirhams and 2 squares) less 20 roots = 58 dirhams
1/12 square = 1 root and 24 dirhams
