This is the package as it was before it was tuned, without its claims. tests/same.tests checks that the fast code gives the same bytes, counts and problems. Change it only when an answer is meant to change, and never share code between the two.
