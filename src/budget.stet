// How much time and memory a call may use, where the defaults are too little.
import server/http

// For a route that works through whole towns. With the longest texts, the largest that README.md
// allows for is far beyond the defaults.
pub const for_a_town = http.Options { cpu: 30s, memory: 3 << 30 }
