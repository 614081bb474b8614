# twentyq

Finds the faulty call in a recorded computation, by asking whether selected results are right.
