import ./rhythm { Rhythm }

pub fn rhythm_of(times: [Int]) -> Rhythm { Rhythm.from_times(times) else panic("not a rhythm") }
