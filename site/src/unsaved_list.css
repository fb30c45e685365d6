/* A list would cut the reason short. */
.list small { white-space: normal; overflow-wrap: anywhere }
