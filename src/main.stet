// Longer Quiet on the Ward. The command comes once there's a plan to print.
fn main() {}
