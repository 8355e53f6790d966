# rankcode
Stores a message in the order of leaking cells' charges, and corrects adjacent swaps.
