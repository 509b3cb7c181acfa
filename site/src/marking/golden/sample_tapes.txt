1a: B 7.32 · C 16.39 | B 3.46 · C 9.55
2a: C 18.60 · F 20.96 | A 25.52 · B 4.92
3a: A 11.72 · E 22.05 | B 7.04 · C 13.41
3b: B 6.21 · C 11.86 | B 6.29 · C 6.89
4a: A 9.99 · E 21.09 | C 19.24 · F 18.33
4b: B 11.32 · D 23.97 | B 8.03 · C 13.15
4c: B 7.35 · C 11.66 | B 7.59 · C 5.90
4d: C 4.72 · E 24.86 | C 3.50 · E 25.72
5a: A 6.57 · F 16.16 | A 8.26 · F 16.22
5b: A 9.41 · F 16.38 | A 12.91 · F 17.34
5c: C 17.77 · F 17.71 | B 9.08 · C 12.99
5d: B 8.48 · C 11.48 | B 8.68 · C 5.54
5e: B 9.26 · C 4.26 | C 1.59 · E 25.72
6a: A 3.34 · F 15.32 | A 7.97 · F 15.03
6b: A 9.33 · F 15.23 | B 10.23 · C 13.12
6c: B 9.62 · C 11.42 | B 9.80 · C 5.42
6d: B 10.32 · C 4.11 | C 0.36 · D 9.10
7a: A 1.86 · F 14.48 | A 7.85 · F 13.84
7b: A 9.23 · F 14.05 | B 11.33 · C 13.18
7c: B 10.78 · C 11.49 | B 10.94 · C 5.57
7d: B 11.41 · C 4.30 | C 1.32 · F 28.87
8a: A 2.66 · F 13.15 | A 7.92 · F 12.64
8b: A 9.29 · F 12.88 | B 12.44 · C 13.35
8c: B 11.95 · C 11.69 | B 12.09 · C 5.96
8d: C 4.79 · D 9.76 | C 2.72 · F 28.99
9a: B 23.42 · F 11.83 | A 8.16 · F 11.45
9b: A 9.32 · F 11.67 | A 13.44 · F 13.28
9c: A 16.76 · E 15.01 | B 13.51 · D 17.35
9d: B 13.12 · C 12.00 | C 6.55 · D 10.27
10a: B 23.61 · F 10.51 | A 8.57 · F 10.26
10b: A 9.68 · F 10.51 | A 13.69 · F 12.27
10c: D 18.84 · E 13.84 | D 17.07 · E 14.36
10d: B 14.29 · D 15.59 | C 7.29 · D 9.81
11a: C 27.77 · F 9.20 | A 9.12 · F 9.08
11b: A 10.17 · F 9.35 | A 14.61 · E 12.27
11c: D 19.27 · E 12.54 | D 16.88 · E 13.24
11d: B 15.47 · D 15.38 | C 8.14 · D 9.48
11e: C 7.33 · D 8.20 | D 2.47 · E 23.81
12a: B 25.11 · F 8.22 | E 12.40 · F 7.90
12b: E 11.84 · F 8.27 | D 16.96 · E 12.06
12c: D 15.27 · E 12.83 | C 9.07 · D 9.29
12d: C 8.35 · D 7.98 | D 1.15 · E 23.74
13a: B 25.90 · F 5.56 | E 10.31 · F 5.56
13b: E 9.63 · F 6.08 | A 20.01 · E 9.91
13c: A 21.46 · E 10.76 | B 18.84 · D 13.04
13d: B 18.86 · D 11.63 | C 11.03 · D 9.26
13e: C 10.50 · D 8.07 | C 9.94 · D 6.32
14a: E 10.93 · F 4.25 | E 9.32 · F 4.42
14b: E 8.57 · F 5.05 | A 20.53 · E 8.88
14c: A 22.05 · E 9.89 | C 12.14 · D 9.63
15a: E 9.68 · F 2.97 | E 8.39 · F 3.31
15b: E 7.65 · F 4.00 | D+19 6.74 · E+4 5.38
15c: E 6.27 · F 7.83 | A 21.26 · E 8.00
15d: A 22.49 · E 8.94 | B 21.28 · D 11.82
16a: E 8.47 · F 1.78 | E 7.54 · F 2.30
16b: E 6.38 · F 3.64 | E 5.14 · F 6.44
16c: D 22.56 · E 5.07 | E 6.82 · F 11.77
16d: A 23.08 · E 8.15 | B 22.46 · F 15.35
17a: E 4.91 · F 4.09 | E 5.69 · F 11.27
18a: E 4.11 · F 3.99 | E 3.92 · F 9.96
