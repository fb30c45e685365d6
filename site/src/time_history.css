/* A list would cut this line short, so a long name would hide when the change was made. */
.list small { white-space: normal; overflow-wrap: anywhere }
