// What the coordinator lays down: who holds which qualifications, and how long everyone must rest.

pub data Squad {
  qualifications: Map<Text, Set<Text>>,  // by volunteer
  min_rest: Duration,
} where min_rest >= 0s

pub fn Squad.holds(self, volunteer: Str, qualification: Str) -> Bool {
  @qualifications.get(volunteer) is some(held) and held.has(qualification)
}
