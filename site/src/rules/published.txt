1 Pier Crew Tee: white m l xl xxl xxxl, teal xs s m l xl
2 Fable Crew Tee: green l, navy m l xl xxl xxxl, pink m l
3 Sunday Crew Tee: gray s m l xl xxl xxxl, beige s m l xl xxl xxxl, brown xs s m l, navy xs s m l xl xxl xxxl
4 Wren Crew Tee: yellow xs s m l xl xxl xxxl, green l xl xxl xxxl, purple s m l xl xxl
5 Birch Crew Tee: white s m l, navy xs s m l xl xxl xxxl
6 Thistle Crew Tee: white m l, navy xs s m l xl xxl xxxl, purple s m l
7 Clover Crew Tee: orange xs s m l xl, purple xs s m l xl
8 Dune Crew Tee: orange xs s m l xl xxl xxxl, teal xs s m l xl xxl xxxl, blue l xl, navy xs s m l, pink xs s m l xl xxl
9 Juniper Crew Tee: gray xs s m l xl, white s m l xl xxl xxxl, green m l xl xxl, blue m l xl xxl xxxl
10 Fern Crew Tee: gray l xl xxl xxxl, green s m l xl xxl xxxl, navy s m l xl xxl
11 Mesa Crew Tee: white m l xl xxl xxxl, orange xs s m l xl, teal xs s m l xl, purple xs s m l xl xxl xxxl, pink xs s m l xl xxl xxxl
12 Sorrel Crew Tee: black xs s m l, brown s m l, orange xs s m l xl xxl xxxl, blue xs s m l xl xxl, pink xs s m l
13 Vale Crew Tee: brown l xl xxl, navy s m l xl xxl xxxl
14 Upland Crew Tee: gray xs s m l xl xxl xxxl, brown xs s m l xl, teal xs s m l xl xxl xxxl, purple xs s m l xl xxl xxxl
15 Meadow Crew Tee: gray l xl, white xs s m l xl xxl, brown xs s m l xl xxl xxxl, blue xs s m l xl xxl
16 Juniper V-Neck: orange xs s m l xl xxl xxxl, green m l, purple s m l, pink l xl xxl xxxl
17 Dune V-Neck: beige xs s m l xl, green l
18 Bayou V-Neck: beige m l, teal m l xl xxl xxxl, blue l xl
19 Delta V-Neck: blue xs s m l xl xxl, purple s m l
20 Noon V-Neck: beige xs s m l xl, yellow xs s m l xl xxl, blue s m l xl xxl, navy l, purple m l xl xxl xxxl
21 Jetty V-Neck: brown xs s m l xl xxl xxxl, navy m l xl xxl xxxl
22 Bramble V-Neck: black l xl xxl xxxl, beige xs s m l
23 Kestrel V-Neck: white xs s m l xl xxl xxxl, green m l xl xxl xxxl, blue l xl xxl xxxl, pink l xl xxl xxxl
24 Tide V-Neck: beige m l xl, brown xs s m l xl xxl xxxl, yellow xs s m l, blue xs s m l xl xxl xxxl, purple xs s m l xl xxl xxxl
25 Cove V-Neck: white xs s m l xl xxl, yellow xs s m l xl xxl xxxl, teal m l xl, blue l, pink xs s m l
26 Wren V-Neck: brown m l, yellow s m l xl xxl xxxl, green xs s m l xl xxl, blue m l xl, pink xs s m l xl xxl xxxl
27 Ember V-Neck: gray l xl, white xs s m l xl xxl, brown xs s m l xl xxl xxxl
28 Atlas V-Neck: brown m l xl, green xs s m l xl xxl xxxl, blue xs s m l xl xxl xxxl, pink s m l xl
29 Rowan V-Neck: white l xl xxl xxxl, green l xl xxl, purple xs s m l xl xxl xxxl, pink l xl
30 Inlet V-Neck: white l, teal xs s m l xl xxl xxxl, blue l xl xxl xxxl, navy l, pink xs s m l xl
31 Glen Tank: orange m l xl xxl xxxl, purple s m l xl xxl
32 Gable Tank: black l, green xs s m l xl xxl xxxl, teal xs s m l xl xxl xxxl
33 Arbor Tank: beige m l xl xxl, red l xl xxl xxxl, teal l xl, navy l xl xxl xxxl
34 Clover Tank: black m l xl xxl xxxl, beige xs s m l, green m l xl xxl xxxl, blue m l
35 Cove Tank: white xs s m l xl xxl xxxl, green xs s m l, blue s m l, navy l
36 Jetty Tank: gray xs s m l xl xxl xxxl, white xs s m l xl xxl xxxl, brown s m l xl xxl, navy xs s m l, pink xs s m l xl xxl xxxl
37 Dune Tank: beige l xl, orange m l xl xxl xxxl
38 Kestrel Tank: beige m l xl, teal xs s m l xl xxl xxxl, navy xs s m l, pink xs s m l xl xxl xxxl
39 Orchard Tank: gray xs s m l xl xxl xxxl, beige xs s m l
40 Lark Tank: black m l, red xs s m l xl xxl xxxl, orange xs s m l, yellow xs s m l
41 Ferry Tank: gray m l xl xxl xxxl, red xs s m l xl xxl xxxl, orange xs s m l xl xxl xxxl, blue xs s m l xl xxl xxxl
42 Mesa Tank: black m l xl xxl xxxl, brown xs s m l xl xxl xxxl, orange s m l xl xxl xxxl, green xs s m l xl xxl xxxl, purple m l xl xxl xxxl
43 Juniper Tank: brown l xl, green xs s m l xl xxl xxxl
44 Fern Tank: black s m l xl xxl xxxl, gray m l, beige m l xl xxl, green xs s m l xl xxl xxxl, teal l xl xxl xxxl
45 Bramble Tank: beige s m l xl, yellow xs s m l, blue xs s m l xl, purple xs s m l xl xxl xxxl
46 Studio Button-Down: black l xl, beige l xl xxl xxxl
47 Noon Button-Down: black l xl xxl xxxl, white xs s m l, beige xs s m l xl, brown xs s m l, pink m l
48 Mesa Button-Down: white l, beige xs s m l xl xxl, brown s m l xl xxl xxxl, teal m l xl xxl xxxl, blue xs s m l xl xxl xxxl
49 Ridge Button-Down: black s m l xl, blue l xl xxl xxxl, navy xs s m l xl xxl xxxl
50 Arbor Button-Down: black xs s m l, white l xl xxl, beige m l xl xxl, red m l xl xxl xxxl, blue xs s m l xl xxl xxxl
51 Bayou Button-Down: brown xs s m l xl xxl xxxl, teal l xl xxl
52 Sorrel Button-Down: gray xs s m l xl, beige l xl xxl xxxl, orange s m l xl xxl xxxl, yellow xs s m l xl, navy l xl xxl xxxl
53 Linden Button-Down: black xs s m l xl xxl xxxl, gray m l xl, teal xs s m l xl
54 Orchard Button-Down: beige xs s m l xl xxl, green xs s m l xl xxl xxxl
55 Quarry Button-Down: black xs s m l xl xxl xxxl, gray s m l, beige xs s m l
56 Delta Button-Down: green xs s m l xl xxl xxxl, pink xs s m l xl xxl
57 Dune Button-Down: white m l xl xxl xxxl, teal s m l xl xxl, blue l, purple l xl xxl xxxl, pink s m l xl
58 Jetty Button-Down: gray xs s m l xl, beige m l xl xxl, yellow m l xl xxl xxxl, teal xs s m l xl
59 Gable Button-Down: navy l xl, pink m l xl xxl xxxl
60 Harbor Button-Down: orange m l xl xxl xxxl, navy l xl
61 Upland Camp Shirt: white m l xl, beige s m l xl xxl, orange s m l xl xxl xxxl
62 Sunday Camp Shirt: gray s m l xl xxl xxxl, orange xs s m l xl xxl xxxl, blue m l xl
63 Fern Camp Shirt: brown xs s m l xl xxl, red xs s m l, yellow m l xl, teal xs s m l xl xxl xxxl
64 Inlet Camp Shirt: black s m l, white xs s m l xl xxl xxxl, beige m l xl, teal l xl xxl xxxl, pink m l xl
65 Studio Camp Shirt: orange xs s m l xl, yellow m l xl xxl xxxl
66 Ridge Camp Shirt: beige xs s m l xl xxl xxxl, yellow xs s m l xl, blue xs s m l xl xxl xxxl
67 Heath Camp Shirt: gray m l xl xxl xxxl, beige m l xl xxl xxxl, red xs s m l, green xs s m l xl xxl xxxl, teal s m l xl
68 Birch Camp Shirt: teal l xl xxl, blue xs s m l
69 Orchard Camp Shirt: brown xs s m l xl xxl xxxl, orange m l xl xxl xxxl, blue s m l xl xxl xxxl, pink xs s m l xl xxl
70 Isle Camp Shirt: black xs s m l xl, beige xs s m l xl xxl, green s m l xl xxl
71 Jetty Camp Shirt: beige xs s m l xl xxl, brown s m l xl xxl xxxl, blue xs s m l xl xxl
72 Linden Camp Shirt: beige s m l, orange s m l xl, teal xs s m l xl, navy xs s m l xl xxl, pink m l xl xxl xxxl
73 Atlas Camp Shirt: beige xs s m l xl xxl xxxl, red m l xl xxl xxxl, blue xs s m l xl xxl xxxl, navy xs s m l xl xxl xxxl
74 Cedar Camp Shirt: white m l xl xxl xxxl, beige xs s m l xl xxl
75 Noon Camp Shirt: brown s m l xl, red s m l xl xxl xxxl, teal s m l xl, pink xs s m l xl xxl xxxl
76 Bayou Sweater: beige xs s m l xl xxl xxxl, purple s m l xl xxl
77 Wren Sweater: beige xs s m l xl, brown xs s m l xl xxl xxxl, green xs s m l xl xxl xxxl
78 Fern Sweater: beige xs s m l xl xxl, navy s m l xl xxl xxxl
79 Meadow Sweater: black xs s m l xl xxl xxxl, red xs s m l xl xxl xxxl, green l xl xxl xxxl, teal m l xl xxl xxxl
80 Vale Sweater: gray xs s m l xl, white xs s m l xl xxl, red s m l xl, pink xs s m l xl xxl xxxl
81 Fable Sweater: red l xl xxl xxxl, yellow xs s m l xl xxl, purple s m l xl xxl xxxl
82 Kestrel Sweater: beige xs s m l xl xxl xxxl, brown xs s m l xl, red s m l xl xxl xxxl, navy m l xl, purple xs s m l xl xxl
83 Dune Sweater: teal s m l, blue l xl xxl xxxl, pink l
84 Arbor Sweater: gray xs s m l xl xxl xxxl, white xs s m l xl xxl xxxl, beige xs s m l xl xxl xxxl, orange xs s m l xl xxl xxxl
85 Market Sweater: black xs s m l xl xxl, white s m l xl xxl xxxl, red xs s m l xl, navy s m l xl xxl xxxl
86 Ember Sweater: white l xl xxl xxxl, brown s m l xl xxl, purple s m l xl xxl xxxl, pink m l xl xxl
87 Bramble Sweater: black xs s m l xl xxl, beige xs s m l xl, navy s m l xl xxl xxxl, purple xs s m l xl xxl xxxl
88 Orchard Sweater: brown s m l xl xxl, orange m l xl xxl xxxl, yellow xs s m l xl xxl xxxl, teal l
89 Terrace Sweater: gray m l xl xxl, brown xs s m l xl xxl xxxl, blue m l xl xxl, purple xs s m l xl xxl xxxl
90 Delta Sweater: brown xs s m l, green s m l, blue m l xl xxl xxxl
91 Juniper Turtleneck: white xs s m l xl xxl xxxl, green l xl, teal s m l xl xxl xxxl
92 Thistle Turtleneck: gray xs s m l xl xxl xxxl, white l, red xs s m l xl xxl xxxl, yellow m l xl xxl, blue xs s m l xl xxl xxxl
93 Mesa Turtleneck: brown xs s m l, orange xs s m l xl, blue l xl xxl
94 Jetty Turtleneck: brown xs s m l, red l xl xxl xxxl, orange xs s m l xl xxl xxxl, purple xs s m l
95 Wren Turtleneck: beige xs s m l, yellow xs s m l xl xxl xxxl, teal s m l xl xxl xxxl, purple xs s m l xl xxl xxxl
96 Heath Turtleneck: beige l xl xxl xxxl, green xs s m l, teal xs s m l xl xxl xxxl, purple s m l, pink xs s m l
97 Orchard Turtleneck: white s m l xl xxl, red xs s m l xl xxl, orange xs s m l xl, green s m l xl xxl
98 Tide Turtleneck: brown m l xl xxl, yellow xs s m l xl xxl, green l xl xxl xxxl, teal xs s m l
99 Dune Turtleneck: orange xs s m l xl xxl xxxl, yellow xs s m l
100 Bramble Turtleneck: brown m l xl xxl xxxl, yellow l xl xxl xxxl
101 Studio Turtleneck: brown xs s m l xl xxl xxxl, red xs s m l, yellow xs s m l xl xxl xxxl, purple xs s m l
102 Gable Turtleneck: black xs s m l, beige s m l xl xxl xxxl, green xs s m l
103 Birch Turtleneck: black s m l xl, green m l xl xxl
104 Atlas Turtleneck: black m l xl xxl xxxl, blue l xl
105 Kestrel Turtleneck: white m l xl xxl xxxl, yellow s m l xl xxl, teal xs s m l xl, navy l xl, pink s m l xl xxl xxxl
106 Fable Cardigan: white xs s m l xl xxl xxxl, brown xs s m l xl, red s m l xl xxl xxxl, orange xs s m l xl xxl xxxl, teal xs s m l xl xxl xxxl
107 Glen Cardigan: yellow s m l xl xxl, blue xs s m l xl xxl xxxl
108 Sunday Cardigan: green l xl xxl xxxl, teal m l xl, navy l xl xxl, pink xs s m l xl xxl xxxl
109 Lark Cardigan: beige xs s m l, pink m l xl xxl xxxl
110 Harbor Cardigan: black l xl xxl, white xs s m l xl xxl xxxl, red l xl xxl, yellow s m l, blue l xl xxl xxxl
111 Cove Cardigan: white xs s m l xl xxl xxxl, brown xs s m l xl xxl xxxl
112 Bramble Cardigan: black xs s m l xl xxl xxxl, red xs s m l xl xxl xxxl, blue xs s m l xl xxl, purple xs s m l
113 Studio Cardigan: gray m l xl xxl, orange s m l, purple l xl xxl xxxl
114 Willow Cardigan: red xs s m l, blue s m l xl, navy l xl xxl xxxl, pink m l xl xxl xxxl
115 Ridge Cardigan: brown s m l xl xxl xxxl, navy s m l xl xxl
116 Thistle Cardigan: teal xs s m l xl xxl xxxl, navy s m l xl xxl
117 Birch Cardigan: gray xs s m l xl, purple xs s m l xl xxl xxxl
118 Market Cardigan: gray m l xl xxl xxxl, white l xl xxl xxxl, red xs s m l xl xxl, yellow xs s m l xl xxl xxxl
119 Orchard Cardigan: gray l xl, orange xs s m l xl, yellow l xl
120 Pier Cardigan: red l xl xxl xxxl, orange m l, green xs s m l xl, blue s m l xl xxl xxxl
121 Delta Hoodie: brown m l xl xxl xxxl, yellow l xl xxl xxxl, green xs s m l xl xxl, navy l xl, pink xs s m l xl xxl
122 Sorrel Hoodie: teal xs s m l, navy l xl xxl xxxl
123 Terrace Hoodie: black xs s m l xl xxl xxxl, red xs s m l, yellow l xl xxl xxxl, green l, pink xs s m l xl
124 Fable Hoodie: red m l xl xxl, yellow l, blue xs s m l xl xxl xxxl, pink xs s m l xl xxl xxxl
125 Clover Hoodie: orange xs s m l xl xxl xxxl, teal m l xl xxl xxxl, navy xs s m l, purple xs s m l xl xxl xxxl
126 Heath Hoodie: black m l xl xxl xxxl, orange l xl xxl xxxl, yellow m l, teal xs s m l, blue l xl xxl xxxl
127 Quarry Hoodie: beige m l xl xxl xxxl, teal l xl xxl xxxl
128 Orchard Hoodie: black s m l xl xxl, beige xs s m l, teal xs s m l xl xxl
129 Wren Hoodie: black s m l xl xxl xxxl, red m l xl xxl xxxl, purple xs s m l xl xxl xxxl
130 Atlas Hoodie: navy s m l, pink m l xl xxl xxxl
131 Willow Hoodie: brown xs s m l xl, pink xs s m l
132 Inlet Hoodie: orange l xl xxl xxxl, yellow m l xl xxl xxxl, green xs s m l xl xxl xxxl
133 Vale Hoodie: white xs s m l xl xxl xxxl, green m l, teal xs s m l xl
134 Bayou Hoodie: black s m l xl xxl xxxl, gray s m l xl xxl xxxl, orange l xl xxl, yellow xs s m l xl, purple s m l
135 Gable Hoodie: beige m l xl, brown m l xl xxl xxxl, blue xs s m l xl xxl xxxl, pink l
136 Ferry Raglan: gray xs s m l xl xxl xxxl, white s m l xl, navy s m l xl xxl xxxl
137 Birch Raglan: gray xs s m l xl xxl, beige xs s m l xl xxl xxxl, red xs s m l xl xxl, teal s m l xl xxl xxxl, pink xs s m l xl xxl xxxl
138 Fern Raglan: red l xl xxl xxxl, blue xs s m l xl xxl xxxl, navy xs s m l xl xxl xxxl, purple xs s m l xl xxl xxxl, pink xs s m l xl xxl xxxl
139 Cove Raglan: black xs s m l xl xxl xxxl, beige xs s m l xl xxl, brown xs s m l xl xxl xxxl, yellow xs s m l, pink s m l xl xxl xxxl
140 Terrace Raglan: gray xs s m l xl xxl xxxl, beige s m l xl xxl xxxl, yellow xs s m l xl xxl
141 Thistle Raglan: green m l xl xxl, navy xs s m l xl xxl xxxl
142 Upland Raglan: gray s m l xl xxl xxxl, red l xl xxl xxxl
143 Ridge Raglan: black xs s m l xl xxl xxxl, gray xs s m l xl, white m l xl xxl xxxl, beige xs s m l xl xxl xxxl, navy xs s m l xl xxl xxxl
144 Rowan Raglan: gray xs s m l xl xxl xxxl, beige s m l xl xxl xxxl, brown xs s m l xl xxl xxxl, red xs s m l xl xxl
145 Lark Raglan: red m l, green m l xl xxl, purple m l xl xxl, pink xs s m l
146 Atlas Raglan: white xs s m l xl xxl xxxl, brown m l xl xxl xxxl, yellow xs s m l xl, green l xl xxl, navy xs s m l
147 Cairn Raglan: beige xs s m l xl xxl xxxl, orange xs s m l xl xxl xxxl, teal m l xl xxl xxxl, navy s m l xl xxl xxxl, pink xs s m l xl xxl xxxl
148 Fable Raglan: black xs s m l xl xxl xxxl, gray l xl xxl xxxl, pink l
149 Pier Raglan: black s m l xl xxl xxxl, red xs s m l xl xxl, teal xs s m l xl xxl xxxl
150 Noon Raglan: black m l xl, brown s m l xl xxl xxxl, blue l xl xxl xxxl, navy l xl, purple s m l xl
151 Harbor Chore Jacket: brown xs s m l xl xxl, red s m l xl xxl xxxl, orange s m l xl xxl, yellow l xl
152 Rowan Chore Jacket: orange s m l xl, yellow xs s m l xl xxl xxxl, blue xs s m l xl xxl xxxl, pink xs s m l
153 Ridge Chore Jacket: white xs s m l xl xxl xxxl, red m l xl xxl xxxl, green xs s m l xl xxl xxxl, teal s m l
154 Lark Chore Jacket: orange m l, teal s m l xl, purple s m l xl xxl
155 Inlet Chore Jacket: yellow xs s m l, green xs s m l xl xxl xxxl, purple s m l xl xxl, pink xs s m l xl xxl xxxl
156 Willow Chore Jacket: white xs s m l, beige l xl, teal l xl xxl
157 Pier Chore Jacket: beige m l xl xxl xxxl, brown s m l xl xxl xxxl, red l xl xxl xxxl, green xs s m l xl xxl xxxl
158 Cairn Chore Jacket: beige xs s m l xl xxl, brown m l xl xxl, teal l xl, blue xs s m l xl xxl xxxl, purple l xl xxl xxxl
159 Orchard Chore Jacket: white l xl xxl xxxl, orange xs s m l, blue l, navy xs s m l xl xxl xxxl, purple s m l
160 Upland Chore Jacket: black l, brown xs s m l xl xxl, red s m l xl xxl xxxl, orange m l xl xxl xxxl, pink xs s m l xl xxl xxxl
161 Vale Chore Jacket: black xs s m l, gray l xl xxl xxxl
162 Bramble Chore Jacket: beige xs s m l xl xxl xxxl, brown xs s m l xl xxl xxxl, pink m l xl xxl xxxl
163 Clover Chore Jacket: gray m l xl, red xs s m l xl xxl xxxl, teal m l xl xxl xxxl
164 Birch Chore Jacket: black xs s m l xl xxl, white l xl xxl xxxl, beige m l xl, blue xs s m l xl xxl, navy xs s m l
165 Bayou Chore Jacket: black xs s m l xl xxl xxxl, white xs s m l xl xxl xxxl, blue xs s m l xl xxl, pink xs s m l xl xxl xxxl
166 Canal Bomber: gray xs s m l xl xxl xxxl, brown xs s m l, red xs s m l
167 Pier Bomber: black xs s m l xl xxl xxxl, white xs s m l xl xxl xxxl, beige l xl xxl xxxl, red m l, purple xs s m l xl xxl
168 Wren Bomber: yellow xs s m l xl xxl, pink m l xl xxl xxxl
169 Cove Bomber: black xs s m l xl xxl, gray l xl xxl xxxl, beige l xl xxl xxxl, navy xs s m l, purple xs s m l xl xxl xxxl
170 Heath Bomber: black m l xl xxl, orange m l xl xxl, navy l xl xxl
171 Arbor Bomber: white s m l xl xxl xxxl, brown m l xl, green xs s m l xl xxl xxxl, teal xs s m l xl, navy xs s m l xl xxl
172 Kestrel Bomber: beige s m l xl, teal xs s m l xl xxl xxxl, navy l xl xxl
173 Terrace Bomber: gray m l xl xxl xxxl, pink s m l
174 Lark Bomber: black m l, beige l xl, brown xs s m l xl, orange l xl xxl, pink xs s m l xl xxl xxxl
175 Market Bomber: black xs s m l xl xxl xxxl, teal xs s m l xl xxl, blue l xl xxl xxxl
176 Fable Bomber: beige xs s m l, brown l, yellow m l xl, green s m l xl xxl xxxl, pink xs s m l xl xxl xxxl
177 Inlet Bomber: black s m l xl xxl xxxl, red xs s m l xl xxl, navy xs s m l xl xxl xxxl, purple s m l
178 Dune Bomber: teal m l xl xxl xxxl, pink xs s m l xl xxl xxxl
179 Isle Bomber: gray l xl, brown s m l xl xxl xxxl, red xs s m l xl xxl xxxl, green xs s m l xl, teal l xl xxl
180 Juniper Bomber: black s m l xl xxl xxxl, beige xs s m l xl xxl xxxl, red l xl xxl xxxl, navy l xl xxl xxxl, pink s m l xl
181 Juniper Trench: yellow s m l xl xxl xxxl, navy xs s m l xl xxl xxxl, pink m l xl xxl
182 Clover Trench: black xs s m l xl xxl xxxl, gray s m l xl, white m l, purple xs s m l xl xxl, pink xs s m l xl xxl xxxl
183 Kestrel Trench: brown xs s m l xl xxl xxxl, teal l, navy xs s m l xl xxl xxxl, pink l xl xxl xxxl
184 Harbor Trench: beige xs s m l xl xxl xxxl, yellow l xl
185 Cove Trench: white xs s m l xl xxl xxxl, beige xs s m l xl xxl xxxl, yellow xs s m l xl xxl xxxl, pink xs s m l
186 Cairn Trench: black l xl xxl xxxl, white m l xl, orange xs s m l xl xxl xxxl, yellow xs s m l xl xxl
187 Terrace Trench: white l xl xxl, beige m l xl xxl xxxl
188 Heath Trench: beige l, green l xl xxl, teal l, navy xs s m l xl xxl xxxl, purple xs s m l xl xxl xxxl
189 Fable Trench: black xs s m l xl xxl xxxl, yellow s m l xl xxl, blue m l
190 Ridge Trench: beige m l xl, blue l xl xxl xxxl, navy xs s m l xl xxl
191 Glen Trench: beige s m l xl xxl, navy s m l xl xxl xxxl
192 Inlet Trench: beige l xl xxl xxxl, yellow s m l xl xxl xxxl, green l xl
193 Bayou Trench: black xs s m l xl xxl, teal s m l xl, blue xs s m l xl xxl xxxl
194 Birch Trench: black m l xl xxl xxxl, brown xs s m l xl xxl
195 Pier Trench: gray xs s m l xl, brown s m l, yellow xs s m l, teal xs s m l xl, blue l xl xxl
196 Cedar Duffle Coat: gray xs s m l xl xxl xxxl, green s m l xl xxl, teal xs s m l xl xxl xxxl, purple xs s m l xl xxl
197 Arbor Duffle Coat: white xs s m l xl xxl xxxl, orange xs s m l xl xxl, blue l xl xxl xxxl, purple xs s m l xl
198 Inlet Duffle Coat: white s m l xl xxl, beige xs s m l xl xxl xxxl, orange m l xl, yellow xs s m l xl xxl xxxl
199 Gable Duffle Coat: beige l, blue l xl xxl, navy l xl xxl xxxl
200 Upland Duffle Coat: black xs s m l xl xxl xxxl, gray xs s m l xl xxl xxxl, blue l xl xxl xxxl, navy s m l xl xxl xxxl
201 Bayou Duffle Coat: brown xs s m l, orange s m l, teal m l xl xxl xxxl, purple l xl xxl xxxl, pink xs s m l xl
202 Studio Duffle Coat: black xs s m l xl xxl xxxl, orange xs s m l xl xxl xxxl, navy l xl xxl, pink xs s m l xl
203 Isle Duffle Coat: black xs s m l xl xxl xxxl, gray s m l xl, beige m l xl xxl, teal l, purple xs s m l xl xxl xxxl
204 Ember Duffle Coat: black l xl xxl xxxl, gray xs s m l xl xxl xxxl, beige m l xl
205 Lark Duffle Coat: beige s m l xl, yellow s m l xl xxl xxxl, green m l xl xxl, purple s m l xl xxl xxxl, pink xs s m l xl xxl xxxl
206 Delta Duffle Coat: white xs s m l xl xxl xxxl, beige xs s m l xl xxl xxxl, orange xs s m l, yellow xs s m l
207 Clover Duffle Coat: white xs s m l xl, beige xs s m l, brown m l xl xxl, red xs s m l xl, blue xs s m l xl
208 Linden Duffle Coat: black xs s m l xl xxl xxxl, blue xs s m l xl xxl xxxl, navy xs s m l xl xxl xxxl
209 Dune Duffle Coat: white xs s m l xl xxl xxxl, red xs s m l xl xxl xxxl, purple s m l xl xxl
210 Birch Duffle Coat: yellow l xl xxl xxxl, teal s m l
211 Dune Sundress: gray s m l xl xxl xxxl, teal xs s m l xl xxl xxxl, pink xs s m l xl xxl xxxl
212 Ridge Sundress: brown l xl xxl xxxl, orange m l xl xxl xxxl, green xs s m l xl xxl xxxl, pink m l xl xxl xxxl
213 Birch Sundress: black l xl xxl xxxl, white m l xl xxl xxxl, green xs s m l xl xxl xxxl, blue xs s m l xl xxl xxxl
214 Thistle Sundress: beige xs s m l, green m l xl xxl xxxl, teal xs s m l xl xxl, navy s m l xl
215 Sorrel Sundress: white xs s m l xl xxl, beige xs s m l xl xxl xxxl, brown l xl xxl xxxl, orange l, navy l xl xxl xxxl
216 Studio Sundress: brown xs s m l, yellow l, green xs s m l xl, navy xs s m l xl xxl xxxl
217 Vale Sundress: white xs s m l xl xxl xxxl, beige xs s m l xl xxl xxxl, yellow s m l xl xxl
218 Cairn Sundress: beige s m l xl xxl, green m l xl xxl xxxl, teal l xl xxl xxxl, blue l, pink xs s m l xl xxl
219 Fable Sundress: gray m l, purple xs s m l xl xxl xxxl
220 Bayou Sundress: gray xs s m l xl xxl xxxl, beige l xl xxl, blue xs s m l xl xxl xxxl
221 Quarry Sundress: white xs s m l, orange xs s m l xl xxl xxxl, yellow xs s m l
222 Meadow Sundress: black xs s m l xl, red xs s m l xl xxl xxxl, yellow l xl xxl xxxl
223 Upland Sundress: beige m l xl xxl xxxl, brown m l xl xxl xxxl, green m l xl xxl xxxl, blue l xl, purple xs s m l
224 Fern Sundress: orange s m l xl xxl xxxl, purple xs s m l xl xxl
225 Canal Sundress: gray s m l xl xxl xxxl, pink xs s m l xl
226 Heath Shirt Dress: green xs s m l xl xxl xxxl, blue xs s m l xl xxl xxxl
227 Terrace Shirt Dress: beige xs s m l xl xxl, orange s m l xl xxl, yellow xs s m l
228 Mesa Shirt Dress: black m l xl xxl xxxl, beige s m l, orange l, green xs s m l xl
229 Isle Shirt Dress: gray m l xl xxl, beige xs s m l xl xxl xxxl, green m l, blue xs s m l xl xxl, navy xs s m l xl xxl xxxl
230 Cove Shirt Dress: brown xs s m l xl xxl xxxl, yellow m l xl xxl xxxl, green xs s m l
231 Cairn Shirt Dress: beige xs s m l, yellow xs s m l xl xxl xxxl, green l xl
232 Ridge Shirt Dress: gray xs s m l xl, white xs s m l xl xxl xxxl, beige s m l, brown l xl
233 Orchard Shirt Dress: gray s m l xl xxl xxxl, beige xs s m l xl xxl, brown xs s m l xl xxl xxxl, green s m l xl, purple xs s m l
234 Bramble Shirt Dress: beige m l, yellow xs s m l xl xxl
235 Upland Shirt Dress: white xs s m l xl, red m l xl, purple xs s m l xl xxl xxxl, pink s m l xl xxl xxxl
236 Birch Shirt Dress: brown m l xl xxl, teal l, blue xs s m l xl, purple m l, pink m l xl xxl xxxl
237 Tide Shirt Dress: gray s m l xl xxl xxxl, white l xl, purple l xl xxl xxxl
238 Vale Shirt Dress: gray m l xl xxl xxxl, brown xs s m l xl, red m l, yellow m l xl, purple xs s m l xl xxl xxxl
239 Gable Shirt Dress: black xs s m l xl, orange l, teal m l xl xxl xxxl, blue l xl xxl xxxl
240 Juniper Shirt Dress: beige l xl xxl xxxl, pink m l xl xxl
241 Heath Tiered Dress: brown m l xl xxl xxxl, orange s m l xl xxl xxxl, green xs s m l xl xxl
242 Lark Tiered Dress: white m l, brown s m l xl xxl xxxl
243 Upland Tiered Dress: black m l xl xxl xxxl, gray l xl, white xs s m l xl xxl xxxl, brown xs s m l xl xxl xxxl, orange m l xl xxl xxxl
244 Juniper Tiered Dress: white xs s m l, red xs s m l xl, orange xs s m l
245 Rowan Tiered Dress: green xs s m l xl, teal s m l xl, navy xs s m l xl, pink xs s m l xl xxl
246 Studio Tiered Dress: beige l, brown m l xl xxl, red l xl xxl xxxl
247 Market Tiered Dress: brown l xl, orange xs s m l xl
248 Isle Tiered Dress: white m l, red xs s m l, orange xs s m l xl, yellow xs s m l xl xxl, teal xs s m l
249 Cedar Tiered Dress: beige m l xl xxl, brown xs s m l xl xxl xxxl, green m l, blue xs s m l xl xxl xxxl, purple s m l xl xxl
250 Jetty Tiered Dress: gray xs s m l xl xxl xxxl, white xs s m l xl xxl, red m l xl xxl, blue xs s m l xl xxl xxxl, pink l xl xxl
251 Sunday Tiered Dress: black s m l, beige xs s m l xl xxl xxxl
252 Meadow Tiered Dress: white l, beige xs s m l
253 Ferry Tiered Dress: gray s m l xl, purple xs s m l
254 Gable Tiered Dress: gray m l xl xxl, red s m l, green s m l xl xxl xxxl
255 Dune Tiered Dress: yellow xs s m l xl xxl xxxl, teal xs s m l xl xxl xxxl, purple xs s m l xl xxl xxxl
256 Vale Overalls: gray l xl, red xs s m l xl, green xs s m l xl xxl xxxl, teal l, blue xs s m l xl xxl
257 Cove Overalls: gray l xl, brown xs s m l xl xxl xxxl, blue l xl xxl xxxl, navy xs s m l, pink xs s m l xl xxl
258 Gable Overalls: white xs s m l xl xxl xxxl, beige m l xl xxl xxxl, red xs s m l xl xxl xxxl, orange m l xl xxl, teal l xl xxl xxxl
259 Glen Overalls: red s m l xl xxl xxxl, orange m l xl xxl, yellow l xl xxl xxxl
260 Inlet Overalls: brown xs s m l xl xxl xxxl, red m l, green xs s m l xl
261 Heath Overalls: beige l xl, navy xs s m l
262 Studio Overalls: gray l xl xxl xxxl, white xs s m l, brown xs s m l xl xxl xxxl, red l xl xxl xxxl
263 Bramble Overalls: red m l xl xxl, yellow s m l xl xxl xxxl
264 Ferry Overalls: black m l, beige xs s m l xl xxl xxxl, orange xs s m l xl xxl xxxl, yellow xs s m l xl xxl xxxl, purple xs s m l xl xxl xxxl
265 Terrace Overalls: gray s m l xl xxl xxxl, white xs s m l xl xxl
266 Noon Overalls: blue m l xl xxl xxxl, pink m l xl xxl xxxl
267 Birch Overalls: blue l xl, purple xs s m l
268 Sunday Overalls: brown m l xl xxl xxxl, red xs s m l xl xxl xxxl, orange xs s m l xl xxl xxxl, green xs s m l xl
269 Atlas Overalls: white xs s m l xl xxl xxxl, red xs s m l, teal m l xl xxl xxxl, pink s m l xl xxl xxxl
270 Harbor Overalls: black m l xl xxl xxxl, red xs s m l xl xxl xxxl, blue m l xl xxl xxxl
271 Vale Pleated Skirt: brown xs s m l xl, red xs s m l xl xxl xxxl, teal xs s m l xl xxl xxxl
272 Sunday Pleated Skirt: brown xs s m l, yellow l xl xxl xxxl, green l
273 Lark Pleated Skirt: white xs s m l xl xxl xxxl, teal xs s m l xl, purple l xl
274 Wren Pleated Skirt: orange s m l, green s m l, blue l xl xxl xxxl
275 Fable Pleated Skirt: brown m l xl xxl xxxl, blue xs s m l xl
276 Juniper Pleated Skirt: red m l, yellow l, navy xs s m l xl, purple l xl, pink xs s m l xl xxl
277 Ferry Pleated Skirt: brown m l xl xxl, navy s m l xl, purple m l
278 Noon Pleated Skirt: orange m l xl xxl xxxl, pink s m l xl xxl xxxl
279 Thistle Pleated Skirt: gray s m l, red xs s m l xl xxl xxxl
280 Orchard Pleated Skirt: beige s m l xl, red xs s m l xl xxl xxxl, purple m l xl xxl xxxl, pink xs s m l xl xxl xxxl
281 Gable Pleated Skirt: beige xs s m l xl, brown m l, green l xl xxl, teal s m l xl xxl xxxl
282 Jetty Pleated Skirt: black xs s m l xl, brown xs s m l xl xxl xxxl, blue xs s m l xl, navy l xl xxl xxxl
283 Isle Pleated Skirt: brown l, red m l xl
284 Arbor Pleated Skirt: white m l xl xxl, beige xs s m l xl, orange l xl xxl, teal l, purple xs s m l xl
285 Ridge Pleated Skirt: beige xs s m l xl xxl, purple m l xl xxl xxxl
286 Orchard Button Skirt: black xs s m l xl xxl xxxl, brown xs s m l, red xs s m l, teal l xl xxl xxxl, navy xs s m l xl xxl xxxl
287 Vale Button Skirt: green m l, teal m l xl xxl xxxl
288 Clover Button Skirt: beige xs s m l, red xs s m l xl xxl, pink xs s m l xl xxl xxxl
289 Birch Button Skirt: brown xs s m l xl xxl, teal s m l xl xxl xxxl, pink m l xl
290 Market Button Skirt: orange s m l xl xxl, yellow xs s m l xl xxl xxxl, teal xs s m l xl xxl
291 Bayou Button Skirt: red xs s m l xl xxl, teal xs s m l xl xxl xxxl, blue m l xl xxl xxxl, pink xs s m l xl
292 Rowan Button Skirt: black m l xl, white l xl xxl xxxl, green xs s m l xl xxl xxxl, blue xs s m l xl
293 Fern Button Skirt: gray l xl xxl xxxl, red m l xl xxl, green xs s m l, purple xs s m l xl xxl xxxl, pink s m l xl
294 Kestrel Button Skirt: black s m l xl xxl xxxl, red l xl, teal s m l xl xxl xxxl, blue xs s m l xl xxl xxxl, pink l
295 Sorrel Button Skirt: white m l, red m l xl xxl xxxl
296 Glen Button Skirt: gray xs s m l xl xxl xxxl, white l xl, brown xs s m l xl xxl xxxl, orange xs s m l xl xxl xxxl, teal l xl xxl xxxl
297 Sunday Button Skirt: gray s m l xl xxl, brown xs s m l xl xxl xxxl
298 Terrace Button Skirt: gray xs s m l xl xxl xxxl, blue m l, pink s m l xl xxl xxxl
299 Harbor Button Skirt: black l xl xxl, beige m l xl xxl xxxl, brown xs s m l xl xxl xxxl, teal xs s m l, pink xs s m l xl xxl xxxl
300 Lark Button Skirt: gray xs s m l xl xxl xxxl, red l, pink xs s m l
301 Fern Tapered Pants: beige l xl xxl xxxl, blue xs s m l xl xxl xxxl, purple s m l xl
302 Upland Tapered Pants: gray s m l xl xxl xxxl, beige s m l xl xxl xxxl, red xs s m l xl xxl xxxl, purple s m l xl xxl
303 Sunday Tapered Pants: orange s m l xl xxl, yellow s m l xl xxl xxxl, navy s m l xl xxl xxxl
304 Clover Tapered Pants: beige l xl xxl xxxl, purple m l xl xxl
305 Dune Tapered Pants: blue l xl xxl xxxl, navy xs s m l xl
306 Noon Tapered Pants: green xs s m l, teal xs s m l xl xxl, pink xs s m l xl xxl xxxl
307 Ember Tapered Pants: white m l, brown xs s m l xl, navy s m l xl, pink s m l
308 Delta Tapered Pants: black xs s m l xl xxl xxxl, brown l xl xxl xxxl, red xs s m l xl xxl xxxl, purple m l xl xxl
309 Wren Tapered Pants: brown xs s m l, green m l
310 Atlas Tapered Pants: gray xs s m l xl, brown m l xl xxl, red xs s m l xl xxl xxxl, teal xs s m l xl xxl, purple m l xl xxl
311 Lark Tapered Pants: beige s m l xl xxl xxxl, orange m l xl xxl, teal m l xl
312 Meadow Tapered Pants: red m l xl xxl xxxl, pink m l xl xxl xxxl
313 Studio Tapered Pants: black xs s m l, gray s m l xl xxl xxxl, beige xs s m l xl, purple s m l xl xxl xxxl
314 Bayou Tapered Pants: white s m l, blue s m l xl xxl
315 Pier Tapered Pants: black xs s m l xl, beige l xl, brown s m l xl xxl xxxl
316 Canal Wide Pants: beige xs s m l xl xxl xxxl, brown xs s m l xl xxl xxxl, green m l xl xxl xxxl
317 Orchard Wide Pants: black xs s m l xl, pink xs s m l
318 Studio Wide Pants: white s m l xl xxl xxxl, beige m l xl xxl xxxl, red xs s m l xl xxl, purple xs s m l xl xxl xxxl
319 Kestrel Wide Pants: beige xs s m l xl, orange l xl xxl xxxl, purple l xl
320 Isle Wide Pants: black m l xl xxl xxxl, white xs s m l, blue l xl xxl xxxl
321 Atlas Wide Pants: beige s m l xl xxl, brown l xl xxl xxxl, red xs s m l xl xxl xxxl, navy m l xl
322 Juniper Wide Pants: white s m l xl xxl, orange m l xl xxl xxxl
323 Gable Wide Pants: black xs s m l xl xxl xxxl, red m l xl xxl xxxl, green s m l
324 Willow Wide Pants: brown s m l xl xxl xxxl, red m l xl xxl xxxl, green l
325 Fable Wide Pants: yellow xs s m l xl xxl xxxl, blue xs s m l xl xxl xxxl, pink xs s m l xl xxl
326 Dune Wide Pants: gray xs s m l xl xxl xxxl, pink l xl xxl xxxl
327 Thistle Wide Pants: black l xl xxl xxxl, blue xs s m l xl xxl xxxl
328 Quarry Wide Pants: gray s m l xl, beige xs s m l xl xxl xxxl, yellow s m l xl, navy xs s m l xl xxl xxxl, pink m l xl
329 Harbor Wide Pants: blue l xl xxl xxxl, navy s m l
330 Clover Wide Pants: white xs s m l xl xxl, brown xs s m l xl xxl xxxl, red xs s m l, navy l, pink xs s m l
331 Juniper Cuffed Shorts: beige xs s m l xl xxl xxxl, brown xs s m l xl, orange xs s m l xl xxl xxxl, green m l xl xxl xxxl, pink xs s m l xl xxl xxxl
332 Mesa Cuffed Shorts: brown m l xl xxl xxxl, yellow l xl xxl, navy xs s m l xl xxl xxxl
333 Inlet Cuffed Shorts: black l xl, gray s m l xl, red xs s m l xl xxl xxxl, green xs s m l xl xxl xxxl, navy m l xl xxl xxxl
334 Dune Cuffed Shorts: black xs s m l xl xxl xxxl, red s m l, yellow xs s m l xl
335 Pier Cuffed Shorts: beige xs s m l, orange s m l xl xxl xxxl, green m l xl xxl
336 Cedar Cuffed Shorts: black xs s m l xl xxl xxxl, gray m l xl xxl xxxl, yellow xs s m l xl, navy xs s m l xl xxl
337 Wren Cuffed Shorts: black xs s m l xl xxl, gray xs s m l xl xxl xxxl, white s m l xl xxl xxxl, beige l xl xxl xxxl, navy xs s m l
338 Fable Cuffed Shorts: white xs s m l xl xxl xxxl, brown l xl xxl xxxl, red xs s m l xl, yellow xs s m l xl xxl xxxl, navy s m l xl xxl xxxl
339 Isle Cuffed Shorts: white s m l xl, brown m l, red s m l xl xxl xxxl, orange l xl, pink xs s m l
340 Jetty Cuffed Shorts: beige m l xl xxl xxxl, orange l, teal s m l xl xxl xxxl, pink xs s m l xl xxl xxxl
341 Sorrel Cuffed Shorts: red l, pink xs s m l xl
342 Studio Cuffed Shorts: white xs s m l xl xxl, brown xs s m l xl xxl xxxl, purple xs s m l xl
343 Fern Cuffed Shorts: white xs s m l, beige xs s m l xl xxl xxxl, pink xs s m l xl
344 Cairn Cuffed Shorts: gray m l, white xs s m l, brown xs s m l xl, orange xs s m l xl xxl xxxl, green s m l xl xxl
345 Terrace Cuffed Shorts: black m l xl xxl xxxl, brown s m l xl xxl xxxl, green xs s m l xl, navy l xl xxl
346 Arbor Easy Shorts: black m l xl xxl xxxl, blue xs s m l xl xxl xxxl
347 Terrace Easy Shorts: beige l xl xxl xxxl, teal m l xl xxl xxxl
348 Inlet Easy Shorts: brown l xl xxl xxxl, purple xs s m l xl xxl xxxl
349 Mesa Easy Shorts: black l xl, white m l xl, beige xs s m l xl xxl xxxl, yellow l xl xxl, green s m l xl xxl
350 Quarry Easy Shorts: gray l xl, white l xl xxl xxxl, brown l, yellow l xl xxl xxxl
351 Fern Easy Shorts: beige xs s m l xl xxl xxxl, yellow xs s m l
352 Studio Easy Shorts: red l xl, green xs s m l xl xxl, blue xs s m l xl, purple xs s m l xl
353 Clover Easy Shorts: gray xs s m l xl xxl xxxl, white xs s m l xl xxl, brown xs s m l, orange xs s m l
354 Orchard Easy Shorts: gray xs s m l xl xxl xxxl, teal xs s m l xl xxl
355 Ember Easy Shorts: gray l xl xxl xxxl, beige xs s m l xl xxl xxxl, purple xs s m l xl xxl xxxl, pink s m l xl xxl xxxl
356 Fable Easy Shorts: white l, brown xs s m l xl xxl xxxl, green s m l xl, blue xs s m l xl xxl xxxl, purple s m l xl xxl
357 Juniper Easy Shorts: brown xs s m l xl xxl xxxl, red l xl xxl xxxl, yellow xs s m l xl xxl xxxl, navy s m l xl xxl xxxl, pink m l xl xxl
358 Linden Easy Shorts: white l, yellow xs s m l xl xxl xxxl, purple m l xl xxl xxxl
359 Heath Easy Shorts: gray xs s m l xl xxl xxxl, white l xl xxl, orange xs s m l, yellow s m l xl xxl xxxl
360 Bramble Easy Shorts: gray xs s m l xl xxl xxxl, beige l xl xxl
