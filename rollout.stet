// Rolls an update across invented laptops, and shows how far a hidden fault spreads before enough
// reports come back.
