# unitsum

Writes a fraction as a sum of distinct unit fractions.
