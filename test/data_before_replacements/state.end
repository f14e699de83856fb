
3593148927 7154 21 2 5534
