
2289834044 12036 22 3 9468
