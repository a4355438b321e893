# Festival Print Allowance

An HTTP service that charges photographers for the length of paper roll that their prints use.
