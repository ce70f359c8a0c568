52 differences. Planned junctions paired: 46 of 46.

1. Extra connection: load d6f0 isn't in the plan
   It's at P1.
   To remove it: open d6cb0

2. Extra connection: load d6f1 isn't in the plan
   It's at P1.
   To remove it: open d6cb1

3. Extra connection: load d82f0 isn't in the plan
   It's at P80.
   To remove it: open d82cb0

4. Extra connection: load d82f1 isn't in the plan
   It's at P80.
   To remove it: open d82cb1

5. Extra connection: load d203f0 isn't in the plan
   It's at P201.
   To remove it: open d203cb0

6. Extra connection: load d203f1 isn't in the plan
   It's at P201.
   To remove it: open d203cb1

7. Extra connection: load d132f0 isn't in the plan
   It's at P130.
   To remove it: open d132cb0

8. Extra connection: load d132f1 isn't in the plan
   It's at P130.
   To remove it: open d132cb1

9. Extra connection: load d218f0 isn't in the plan
   It's at P216.
   To remove it: open d218cb0

10. Extra connection: load d218f1 isn't in the plan
    It's at P216.
    To remove it: open d218cb1

11. Extra connection: load d162f0 isn't in the plan
    It's at P157.
    To remove it: open d162cb0

12. Extra connection: load d162f1 isn't in the plan
    It's at P157.
    To remove it: open d162cb1

13. Extra connection: load d126f0 isn't in the plan
    It's at P121.
    To remove it: open d126cb0

14. Extra connection: load d126f1 isn't in the plan
    It's at P121.
    To remove it: open d126cb1

15. Extra connection: load d120f0 isn't in the plan
    It's at P118.
    To remove it: open d120cb0

16. Extra connection: load d120f1 isn't in the plan
    It's at P118.
    To remove it: open d120cb1

17. Extra connection: load d209f0 isn't in the plan
    It's at P207.
    To remove it: open d209cb0

18. Extra connection: load d209f1 isn't in the plan
    It's at P207.
    To remove it: open d209cb1

19. Extra connection: load d95f0 isn't in the plan
    It's at P93.
    To remove it: open d95cb0

20. Extra connection: load d95f1 isn't in the plan
    It's at P93.
    To remove it: open d95cb1

21. Extra connection: load d144f0 isn't in the plan
    It's at P142.
    To remove it: open d144cb0

22. Extra connection: load d144f1 isn't in the plan
    It's at P142.
    To remove it: open d144cb1

23. Extra connection: load d101f0 isn't in the plan
    It's at P96.
    To remove it: open d101cb0

24. Extra connection: load d101f1 isn't in the plan
    It's at P96.
    To remove it: open d101cb1

25. Extra connection: load d32f0 isn't in the plan
    It's at P30.
    To remove it: open d32cb0

26. Extra connection: load d32f1 isn't in the plan
    It's at P30.
    To remove it: open d32cb1

27. Extra connection: load d38f0 isn't in the plan
    It's at P36.
    To remove it: open d38cb0

28. Extra connection: load d38f1 isn't in the plan
    It's at P36.
    To remove it: open d38cb1

29. Extra connection: load d263f0 isn't in the plan
    It's at P261.
    To remove it: open d263cb0

30. Extra connection: load d263f1 isn't in the plan
    It's at P261.
    To remove it: open d263cb1

31. Extra connection: load d69f0 isn't in the plan
    It's at P67.
    To remove it: open d69cb0

32. Extra connection: load d69f1 isn't in the plan
    It's at P67.
    To remove it: open d69cb1

33. Extra connection: load d60f0 isn't in the plan
    It's at P58.
    To remove it: open d60cb0

34. Extra connection: load d60f1 isn't in the plan
    It's at P58.
    To remove it: open d60cb1

35. Extra connection: load d224f0 isn't in the plan
    It's at P219.
    To remove it: open d224cb0

36. Extra connection: load d224f1 isn't in the plan
    It's at P219.
    To remove it: open d224cb1

37. Extra connection: load d19f0 isn't in the plan
    It's at P14.
    To remove it: open d19cb0

38. Extra connection: load d19f1 isn't in the plan
    It's at P14.
    To remove it: open d19cb1

39. Extra connection: load d190f0 isn't in the plan
    It's at P185.
    To remove it: open d190cb0

40. Extra connection: load d190f1 isn't in the plan
    It's at P185.
    To remove it: open d190cb1

41. Extra connection: load d44f0 isn't in the plan
    It's at P39.
    To remove it: open d44cb0

42. Extra connection: load d44f1 isn't in the plan
    It's at P39.
    To remove it: open d44cb1

43. Extra connection: load d276f0 isn't in the plan
    It's at P271.
    To remove it: open d276cb0

44. Extra connection: load d276f1 isn't in the plan
    It's at P271.
    To remove it: open d276cb1

45. Extra connection: load d184f0 isn't in the plan
    It's at P182.
    To remove it: open d184cb0

46. Extra connection: load d184f1 isn't in the plan
    It's at P182.
    To remove it: open d184cb1

47. Extra connection: load d172f0 isn't in the plan
    It's at P170.
    To remove it: open d172cb0

48. Extra connection: load d172f1 isn't in the plan
    It's at P170.
    To remove it: open d172cb1

49. Extra connection: load d239f0 isn't in the plan
    It's at P234.
    To remove it: open d239cb0

50. Extra connection: load d239f1 isn't in the plan
    It's at P234.
    To remove it: open d239cb1

51. Extra connection: load d114f0 isn't in the plan
    It's at P109.
    To remove it: open d114cb0

52. Extra connection: load d114f1 isn't in the plan
    It's at P109.
    To remove it: open d114cb1
