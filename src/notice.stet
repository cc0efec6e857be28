// What a node knows about maintenance.
import ./custody { NodeId }

// Says which node is in maintenance, if any. Only one is at a time, and each beginning and each end
// takes the next number. So of two notices, the one with the higher number is the newer.
pub data Notice { number: Int = 0, away: NodeId? = none }
