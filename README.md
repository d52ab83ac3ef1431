# Answer Once, Repeat Free

An HTTP service that answers counting questions about a sensitive table with noise. It stores each
noisy answer, and gives it for free to anyone who asks the same question in any words.
