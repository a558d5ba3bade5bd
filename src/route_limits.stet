// What the routes that handle a whole drawing may use, beyond the server's defaults.
import server/http

// For a request that may have something for each of a drawing's requirements.
pub const whole_drawing = http.Options { max_body: 4 << 20, cpu: 2s }

// For one that loads them all. Their longest readings take about as long as the default limit.
pub const reads_whole_drawing = http.Options { cpu: 2s }

// For one that also loads every failure that counts. Each time that they all fail, with the longest
// readings and a disposition of the longest reason, the report grows by nearly 90 MB.
pub const reads_every_failure = http.Options { cpu: 10s, memory: 2 << 30 }
