Storm 0: A 55, B 12, C 16, D 26, updraft 15.
Storm 1: A 16, B 8, C 47, D 44, updraft 14.
Storm 2: A 45, B 13, C 46, updraft 14.
Storm 3: A 28, B 50, C 4, D 39, updraft 12.
Storm 4: A 22, B 4, C 57, updraft 10.
Storm 5: A 48, B 32, C 49, updraft 7.
Storm 6: A 11, B 5, C 7, D 60, updraft 12.
Storm 7: A 5, B 37, C 13, D 30, updraft 1.
Storm 8: A 42, B 57, C 36, D 16, updraft 17.
Storm 9: A 17, B 37, C 28, updraft 5.
Storm 10: A 26, B 10, C 6, D 27, updraft 5.
Storm 11: A 8, B 17, C 28, updraft 1.
Storm 12: A 8, B 37, C 20, updraft 15.
Storm 13: A 28, B 10, C 35, updraft 12.
Storm 14: A 32, B 18, C 40, D 43, updraft 16.
Storm 15: A 13, B 12, C 38, D 20, updraft 3.
Storm 16: A 16, B 19, C 22, D 20, updraft 0.
Storm 17: A 46, B 40, C 29, D 17, updraft 4.
Storm 18: A 7, B 47, C 40, D 52, updraft 17.
Storm 19: A 18, B 17, C 8, D 4, updraft 2.
Storm 20: A 60, B 34, C 5, D 32, updraft 11.
Storm 21: A 20, B 30, C 41, updraft 11.
Storm 22: A 60, B 13, C 42, D 11, updraft 3.
Storm 23: A 26, B 16, C 15, updraft 1.
Storm 24: A 16, B 41, C 26, D 54, updraft 13.
Storm 25: A 6, B 4, C 34, D 37, updraft 7.
Storm 26: A 9, B 54, C 5, updraft 9.
Storm 27: A 5, B 38, C 57, updraft 12.
Storm 28: A 20, B 31, C 40, updraft 18.
Storm 29: A 40, B 41, C 18, D 32, updraft 11.
Storm 30: A 13, B 18, C 49, updraft 18.
Storm 37: A 16, B 18, C 59, updraft 19.
Storm 40: A 14, B 57, C 36, updraft 7.
Storm 42: A 47, B 44, C 52, updraft 15.
Storm 64: A 50, B 17, C 43, updraft 4.
Storm 155: A 40, B 47, C 13, D 28, updraft 1.
Storm 178: A 58, B 59, C 52, updraft 7.
Storm 227: A 39, B 21, C 10, updraft 5.
Storm 230: A 28, B 36, C 57, updraft 18.
Storm 236: A 34, B 60, C 50, updraft 0.
Storm 258: A 3, B 17, C 25, D 60, updraft 5.
Storm 316: A 42, B 36, C 32, D 55, updraft 11.
Storm 319: A 54, B 42, C 43, updraft 8.
Storm 343: A 42, B 21, C 57, D 30, updraft 13.
Storm 393: A 27, B 24, C 28, updraft 17.
Storm 591: A 55, B 24, C 5, updraft 12.
Storm 1147: A 24, B 49, C 6, updraft 17.
Storm 1152: A 53, B 25, C 10, D 42, updraft 19.
Storm 1469: A 15, B 6, C 4, updraft 18.
Storm 7096: A 29, B 56, C 57, updraft 0.
Storm 8324: A 46, B 27, C 34, D 42, updraft 16.
Storm 371056: A 32, B 15, C 16, D 40, updraft 9.
Storm -9223372036854775808: A 17, B 16, C 45, D 38, updraft 0.
Storm 9223372036854775807: A 8, B 30, C 5, updraft 1.
