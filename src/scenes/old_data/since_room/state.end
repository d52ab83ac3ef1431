
2544715856 6547 13 2 4208
