// What one second of a night can go to.

// The numbers are positions in the log's observations or calibrations.
// A camera's readout counts as `exposure`, even if its observation moved the telescope meanwhile.
pub type Second = idle | weather | fault | exposure(Size) | move(Size) | calibration(Size)
