// Compiles matchmaking rules that loosen with waiting time. Given a group of players, it splits
// them into teams, or says when they would become acceptable.

pub module
