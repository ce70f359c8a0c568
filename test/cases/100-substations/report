180 differences. Planned junctions paired: 150 of 150.

1. Extra connection: load d1053f0 isn't in the plan
   It's at P1051.
   To remove it: open d1053cb0

2. Extra connection: load d1053f1 isn't in the plan
   It's at P1051.
   To remove it: open d1053cb1

3. Extra connection: load d1014f0 isn't in the plan
   It's at P1012.
   To remove it: open d1014cb0

4. Extra connection: load d1014f1 isn't in the plan
   It's at P1012.
   To remove it: open d1014cb1

5. Extra connection: load d356f0 isn't in the plan
   It's at P351.
   To remove it: open d356cb0

6. Extra connection: load d356f1 isn't in the plan
   It's at P351.
   To remove it: open d356cb1

7. Extra connection: load d136f0 isn't in the plan
   It's at P134.
   To remove it: open d136cb0

8. Extra connection: load d136f1 isn't in the plan
   It's at P134.
   To remove it: open d136cb1

9. Extra connection: load d802f0 isn't in the plan
   It's at P800.
   To remove it: open d802cb0

10. Extra connection: load d802f1 isn't in the plan
    It's at P800.
    To remove it: open d802cb1

11. Extra connection: load d9f0 isn't in the plan
    It's at P7.
    To remove it: open d9cb0

12. Extra connection: load d9f1 isn't in the plan
    It's at P7.
    To remove it: open d9cb1

13. Extra connection: load d264f0 isn't in the plan
    It's at P262.
    To remove it: open d264cb0

14. Extra connection: load d264f1 isn't in the plan
    It's at P262.
    To remove it: open d264cb1

15. Extra connection: load d840f0 isn't in the plan
    It's at P835.
    To remove it: open d840cb0

16. Extra connection: load d840f1 isn't in the plan
    It's at P835.
    To remove it: open d840cb1

17. Extra connection: load d767f0 isn't in the plan
    It's at P762.
    To remove it: open d767cb0

18. Extra connection: load d767f1 isn't in the plan
    It's at P762.
    To remove it: open d767cb1

19. Extra connection: load d704f0 isn't in the plan
    It's at P702.
    To remove it: open d704cb0

20. Extra connection: load d704f1 isn't in the plan
    It's at P702.
    To remove it: open d704cb1

21. Extra connection: load d297f0 isn't in the plan
    It's at P295.
    To remove it: open d297cb0

22. Extra connection: load d297f1 isn't in the plan
    It's at P295.
    To remove it: open d297cb1

23. Extra connection: load d722f0 isn't in the plan
    It's at P720.
    To remove it: open d722cb0

24. Extra connection: load d722f1 isn't in the plan
    It's at P720.
    To remove it: open d722cb1

25. Extra connection: load d1047f0 isn't in the plan
    It's at P1045.
    To remove it: open d1047cb0

26. Extra connection: load d1047f1 isn't in the plan
    It's at P1045.
    To remove it: open d1047cb1

27. Extra connection: load d881f0 isn't in the plan
    It's at P879.
    To remove it: open d881cb0

28. Extra connection: load d881f1 isn't in the plan
    It's at P879.
    To remove it: open d881cb1

29. Extra connection: load d710f0 isn't in the plan
    It's at P705.
    To remove it: open d710cb0

30. Extra connection: load d710f1 isn't in the plan
    It's at P705.
    To remove it: open d710cb1

31. Extra connection: load d990f0 isn't in the plan
    It's at P988.
    To remove it: open d990cb0

32. Extra connection: load d990f1 isn't in the plan
    It's at P988.
    To remove it: open d990cb1

33. Extra connection: load d402f0 isn't in the plan
    It's at P397.
    To remove it: open d402cb0

34. Extra connection: load d402f1 isn't in the plan
    It's at P397.
    To remove it: open d402cb1

35. Extra connection: load d34f0 isn't in the plan
    It's at P29.
    To remove it: open d34cb0

36. Extra connection: load d34f1 isn't in the plan
    It's at P29.
    To remove it: open d34cb1

37. Extra connection: load d99f0 isn't in the plan
    It's at P97.
    To remove it: open d99cb0

38. Extra connection: load d99f1 isn't in the plan
    It's at P97.
    To remove it: open d99cb1

39. Extra connection: load d728f0 isn't in the plan
    It's at P723.
    To remove it: open d728cb0

40. Extra connection: load d728f1 isn't in the plan
    It's at P723.
    To remove it: open d728cb1

41. Extra connection: load d821f0 isn't in the plan
    It's at P819.
    To remove it: open d821cb0

42. Extra connection: load d821f1 isn't in the plan
    It's at P819.
    To remove it: open d821cb1

43. Extra connection: load d220f0 isn't in the plan
    It's at P218.
    To remove it: open d220cb0

44. Extra connection: load d220f1 isn't in the plan
    It's at P218.
    To remove it: open d220cb1

45. Extra connection: load d567f0 isn't in the plan
    It's at P565.
    To remove it: open d567cb0

46. Extra connection: load d567f1 isn't in the plan
    It's at P565.
    To remove it: open d567cb1

47. Extra connection: load d510f0 isn't in the plan
    It's at P508.
    To remove it: open d510cb0

48. Extra connection: load d510f1 isn't in the plan
    It's at P508.
    To remove it: open d510cb1

49. Extra connection: load d536f0 isn't in the plan
    It's at P534.
    To remove it: open d536cb0

50. Extra connection: load d536f1 isn't in the plan
    It's at P534.
    To remove it: open d536cb1

51. Extra connection: load d339f0 isn't in the plan
    It's at P334.
    To remove it: open d339cb0

52. Extra connection: load d339f1 isn't in the plan
    It's at P334.
    To remove it: open d339cb1

53. Extra connection: load d324f0 isn't in the plan
    It's at P322.
    To remove it: open d324cb0

54. Extra connection: load d324f1 isn't in the plan
    It's at P322.
    To remove it: open d324cb1

55. Extra connection: load d832f0 isn't in the plan
    It's at P830.
    To remove it: open d832cb0

56. Extra connection: load d832f1 isn't in the plan
    It's at P830.
    To remove it: open d832cb1

57. Extra connection: load d160f0 isn't in the plan
    It's at P155.
    To remove it: open d160cb0

58. Extra connection: load d160f1 isn't in the plan
    It's at P155.
    To remove it: open d160cb1

59. Extra connection: load d561f0 isn't in the plan
    It's at P559.
    To remove it: open d561cb0

60. Extra connection: load d561f1 isn't in the plan
    It's at P559.
    To remove it: open d561cb1

61. Extra connection: load d747f0 isn't in the plan
    It's at P745.
    To remove it: open d747cb0

62. Extra connection: load d747f1 isn't in the plan
    It's at P745.
    To remove it: open d747cb1

63. Extra connection: load d180f0 isn't in the plan
    It's at P175.
    To remove it: open d180cb0

64. Extra connection: load d180f1 isn't in the plan
    It's at P175.
    To remove it: open d180cb1

65. Extra connection: load d348f0 isn't in the plan
    It's at P346.
    To remove it: open d348cb0

66. Extra connection: load d348f1 isn't in the plan
    It's at P346.
    To remove it: open d348cb1

67. Extra connection: load d249f0 isn't in the plan
    It's at P247.
    To remove it: open d249cb0

68. Extra connection: load d249f1 isn't in the plan
    It's at P247.
    To remove it: open d249cb1

69. Extra connection: load d85f0 isn't in the plan
    It's at P83.
    To remove it: open d85cb0

70. Extra connection: load d85f1 isn't in the plan
    It's at P83.
    To remove it: open d85cb1

71. Extra connection: load d555f0 isn't in the plan
    It's at P550.
    To remove it: open d555cb0

72. Extra connection: load d555f1 isn't in the plan
    It's at P550.
    To remove it: open d555cb1

73. Extra connection: load d276f0 isn't in the plan
    It's at P274.
    To remove it: open d276cb0

74. Extra connection: load d276f1 isn't in the plan
    It's at P274.
    To remove it: open d276cb1

75. Extra connection: load d665f0 isn't in the plan
    It's at P660.
    To remove it: open d665cb0

76. Extra connection: load d665f1 isn't in the plan
    It's at P660.
    To remove it: open d665cb1

77. Extra connection: load d1029f0 isn't in the plan
    It's at P1027.
    To remove it: open d1029cb0

78. Extra connection: load d1029f1 isn't in the plan
    It's at P1027.
    To remove it: open d1029cb1

79. Extra connection: load d965f0 isn't in the plan
    It's at P963.
    To remove it: open d965cb0

80. Extra connection: load d965f1 isn't in the plan
    It's at P963.
    To remove it: open d965cb1

81. Extra connection: load d2f0 isn't in the plan
    It's at P0.
    To remove it: open d2cb0

82. Extra connection: load d2f1 isn't in the plan
    It's at P0.
    To remove it: open d2cb1

83. Extra connection: load d484f0 isn't in the plan
    It's at P482.
    To remove it: open d484cb0

84. Extra connection: load d484f1 isn't in the plan
    It's at P482.
    To remove it: open d484cb1

85. Extra connection: load d21f0 isn't in the plan
    It's at P19.
    To remove it: open d21cb0

86. Extra connection: load d21f1 isn't in the plan
    It's at P19.
    To remove it: open d21cb1

87. Extra connection: load d853f0 isn't in the plan
    It's at P848.
    To remove it: open d853cb0

88. Extra connection: load d853f1 isn't in the plan
    It's at P848.
    To remove it: open d853cb1

89. Extra connection: load d396f0 isn't in the plan
    It's at P394.
    To remove it: open d396cb0

90. Extra connection: load d396f1 isn't in the plan
    It's at P394.
    To remove it: open d396cb1

91. Extra connection: load d887f0 isn't in the plan
    It's at P882.
    To remove it: open d887cb0

92. Extra connection: load d887f1 isn't in the plan
    It's at P882.
    To remove it: open d887cb1

93. Extra connection: load d255f0 isn't in the plan
    It's at P253.
    To remove it: open d255cb0

94. Extra connection: load d255f1 isn't in the plan
    It's at P253.
    To remove it: open d255cb1

95. Extra connection: load d478f0 isn't in the plan
    It's at P476.
    To remove it: open d478cb0

96. Extra connection: load d478f1 isn't in the plan
    It's at P476.
    To remove it: open d478cb1

97. Extra connection: load d142f0 isn't in the plan
    It's at P137.
    To remove it: open d142cb0

98. Extra connection: load d142f1 isn't in the plan
    It's at P137.
    To remove it: open d142cb1

99. Extra connection: load d606f0 isn't in the plan
    It's at P604.
    To remove it: open d606cb0

100. Extra connection: load d606f1 isn't in the plan
     It's at P604.
     To remove it: open d606cb1

101. Extra connection: load d305f0 isn't in the plan
     It's at P300.
     To remove it: open d305cb0

102. Extra connection: load d305f1 isn't in the plan
     It's at P300.
     To remove it: open d305cb1

103. Extra connection: load d761f0 isn't in the plan
     It's at P759.
     To remove it: open d761cb0

104. Extra connection: load d761f1 isn't in the plan
     It's at P759.
     To remove it: open d761cb1

105. Extra connection: load d932f0 isn't in the plan
     It's at P927.
     To remove it: open d932cb0

106. Extra connection: load d932f1 isn't in the plan
     It's at P927.
     To remove it: open d932cb1

107. Extra connection: load d786f0 isn't in the plan
     It's at P781.
     To remove it: open d786cb0

108. Extra connection: load d786f1 isn't in the plan
     It's at P781.
     To remove it: open d786cb1

109. Extra connection: load d128f0 isn't in the plan
     It's at P126.
     To remove it: open d128cb0

110. Extra connection: load d128f1 isn't in the plan
     It's at P126.
     To remove it: open d128cb1

111. Extra connection: load d1035f0 isn't in the plan
     It's at P1030.
     To remove it: open d1035cb0

112. Extra connection: load d1035f1 isn't in the plan
     It's at P1030.
     To remove it: open d1035cb1

113. Extra connection: load d384f0 isn't in the plan
     It's at P382.
     To remove it: open d384cb0

114. Extra connection: load d384f1 isn't in the plan
     It's at P382.
     To remove it: open d384cb1

115. Extra connection: load d442f0 isn't in the plan
     It's at P440.
     To remove it: open d442cb0

116. Extra connection: load d442f1 isn't in the plan
     It's at P440.
     To remove it: open d442cb1

117. Extra connection: load d189f0 isn't in the plan
     It's at P187.
     To remove it: open d189cb0

118. Extra connection: load d189f1 isn't in the plan
     It's at P187.
     To remove it: open d189cb1

119. Extra connection: load d612f0 isn't in the plan
     It's at P607.
     To remove it: open d612cb0

120. Extra connection: load d612f1 isn't in the plan
     It's at P607.
     To remove it: open d612cb1

121. Extra connection: load d241f0 isn't in the plan
     It's at P239.
     To remove it: open d241cb0

122. Extra connection: load d241f1 isn't in the plan
     It's at P239.
     To remove it: open d241cb1

123. Extra connection: load d694f0 isn't in the plan
     It's at P689.
     To remove it: open d694cb0

124. Extra connection: load d694f1 isn't in the plan
     It's at P689.
     To remove it: open d694cb1

125. Extra connection: load d424f0 isn't in the plan
     It's at P422.
     To remove it: open d424cb0

126. Extra connection: load d424f1 isn't in the plan
     It's at P422.
     To remove it: open d424cb1

127. Extra connection: load d903f0 isn't in the plan
     It's at P901.
     To remove it: open d903cb0

128. Extra connection: load d903f1 isn't in the plan
     It's at P901.
     To remove it: open d903cb1

129. Extra connection: load d52f0 isn't in the plan
     It's at P50.
     To remove it: open d52cb0

130. Extra connection: load d52f1 isn't in the plan
     It's at P50.
     To remove it: open d52cb1

131. Extra connection: load d285f0 isn't in the plan
     It's at P283.
     To remove it: open d285cb0

132. Extra connection: load d285f1 isn't in the plan
     It's at P283.
     To remove it: open d285cb1

133. Extra connection: load d490f0 isn't in the plan
     It's at P485.
     To remove it: open d490cb0

134. Extra connection: load d490f1 isn't in the plan
     It's at P485.
     To remove it: open d490cb1

135. Extra connection: load d315f0 isn't in the plan
     It's at P310.
     To remove it: open d315cb0

136. Extra connection: load d315f1 isn't in the plan
     It's at P310.
     To remove it: open d315cb1

137. Extra connection: load d333f0 isn't in the plan
     It's at P331.
     To remove it: open d333cb0

138. Extra connection: load d333f1 isn't in the plan
     It's at P331.
     To remove it: open d333cb1

139. Extra connection: load d1041f0 isn't in the plan
     It's at P1039.
     To remove it: open d1041cb0

140. Extra connection: load d1041f1 isn't in the plan
     It's at P1039.
     To remove it: open d1041cb1

141. Extra connection: load d378f0 isn't in the plan
     It's at P373.
     To remove it: open d378cb0

142. Extra connection: load d378f1 isn't in the plan
     It's at P373.
     To remove it: open d378cb1

143. Extra connection: load d66f0 isn't in the plan
     It's at P61.
     To remove it: open d66cb0

144. Extra connection: load d66f1 isn't in the plan
     It's at P61.
     To remove it: open d66cb1

145. Extra connection: load d418f0 isn't in the plan
     It's at P413.
     To remove it: open d418cb0

146. Extra connection: load d418f1 isn't in the plan
     It's at P413.
     To remove it: open d418cb1

147. Extra connection: load d975f0 isn't in the plan
     It's at P970.
     To remove it: open d975cb0

148. Extra connection: load d975f1 isn't in the plan
     It's at P970.
     To remove it: open d975cb1

149. Extra connection: load d214f0 isn't in the plan
     It's at P212.
     To remove it: open d214cb0

150. Extra connection: load d214f1 isn't in the plan
     It's at P212.
     To remove it: open d214cb1

151. Extra connection: load d576f0 isn't in the plan
     It's at P574.
     To remove it: open d576cb0

152. Extra connection: load d576f1 isn't in the plan
     It's at P574.
     To remove it: open d576cb1

153. Extra connection: load d229f0 isn't in the plan
     It's at P227.
     To remove it: open d229cb0

154. Extra connection: load d229f1 isn't in the plan
     It's at P227.
     To remove it: open d229cb1

155. Extra connection: load d625f0 isn't in the plan
     It's at P620.
     To remove it: open d625cb0

156. Extra connection: load d625f1 isn't in the plan
     It's at P620.
     To remove it: open d625cb1

157. Extra connection: load d463f0 isn't in the plan
     It's at P461.
     To remove it: open d463cb0

158. Extra connection: load d463f1 isn't in the plan
     It's at P461.
     To remove it: open d463cb1

159. Extra connection: load d812f0 isn't in the plan
     It's at P807.
     To remove it: open d812cb0

160. Extra connection: load d812f1 isn't in the plan
     It's at P807.
     To remove it: open d812cb1

161. Extra connection: load d542f0 isn't in the plan
     It's at P537.
     To remove it: open d542cb0

162. Extra connection: load d542f1 isn't in the plan
     It's at P537.
     To remove it: open d542cb1

163. Extra connection: load d1059f0 isn't in the plan
     It's at P1054.
     To remove it: open d1059cb0

164. Extra connection: load d1059f1 isn't in the plan
     It's at P1054.
     To remove it: open d1059cb1

165. Extra connection: load d681f0 isn't in the plan
     It's at P679.
     To remove it: open d681cb0

166. Extra connection: load d681f1 isn't in the plan
     It's at P679.
     To remove it: open d681cb1

167. Extra connection: load d634f0 isn't in the plan
     It's at P632.
     To remove it: open d634cb0

168. Extra connection: load d634f1 isn't in the plan
     It's at P632.
     To remove it: open d634cb1

169. Extra connection: load d372f0 isn't in the plan
     It's at P370.
     To remove it: open d372cb0

170. Extra connection: load d372f1 isn't in the plan
     It's at P370.
     To remove it: open d372cb1

171. Extra connection: load d499f0 isn't in the plan
     It's at P497.
     To remove it: open d499cb0

172. Extra connection: load d499f1 isn't in the plan
     It's at P497.
     To remove it: open d499cb1

173. Extra connection: load d154f0 isn't in the plan
     It's at P152.
     To remove it: open d154cb0

174. Extra connection: load d154f1 isn't in the plan
     It's at P152.
     To remove it: open d154cb1

175. Extra connection: load d948f0 isn't in the plan
     It's at P943.
     To remove it: open d948cb0

176. Extra connection: load d948f1 isn't in the plan
     It's at P943.
     To remove it: open d948cb1

177. Extra connection: load d588f0 isn't in the plan
     It's at P583.
     To remove it: open d588cb0

178. Extra connection: load d588f1 isn't in the plan
     It's at P583.
     To remove it: open d588cb1

179. Extra connection: load d582f0 isn't in the plan
     It's at P580.
     To remove it: open d582cb0

180. Extra connection: load d582f1 isn't in the plan
     It's at P580.
     To remove it: open d582cb1
