// Random numbers that are the same on every run.
let seed = 1;

export const below = (limit) => (seed = seed * 48271 % 2147483647) % limit;
export const oneOf = (choices) => choices[below(choices.length)];
