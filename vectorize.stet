// Learns a frozen layout that turns mixed records into numeric vectors of one length, and back.

pub module
