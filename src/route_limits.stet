// The limits for routes that need more than the server's usual ones. Only accounts can call them.
import server/http

// For a route that may price many thousands of lines.
pub const long_work = http.Options { memory: 1 << 30, cpu: 60s, time_limit: 5m }

// For one that may also take or send a whole manual.
pub const whole_manual = http.Options { ..long_work, max_body: 16 << 20 }
